// Where a gate's arrow points as it's drawn, which the order of the page's text doesn't show.
import test_tabs { BrowserTab, css }
import server/scenarios { TestClient }
import ../share/grounds { Name }
import ./account { signed_in }
import ./gates { GateDetails }
import ./main { play }
import ./zones { ZoneDetails }

// Adds a one-way gate for each pair of zones, named so that the table has them in this order.
fn add_gates(admin: TestClient, pairs: [(Text, Text)]) -> List<Int> {
  var zones = Map<Text, Int>(), gates = List<Int>()
  for i, (from, to) in pairs {
    for name in [from, to] {
      if zones.has(name) { continue }
      zones[name] = admin.send(Server.zones.add(ZoneDetails { name: Name(name), score: 0 }))
    }

    gate = GateDetails {
      name: Name("Gate {i}"),
      from: zones[from],
      to: zones[to],
      is_one_way: true,
    }

    gates.push(admin.send(Server.gates.add(gate)))
  }

  gates
}

// Each arrow has its second zone just to its right, and its first to its left or on a line above.
// That second name isn't cut off.
fn expect_arrows_point_on(tab: BrowserTab, count: Int) {
  [froms, arrows, tos] = [".from", ".arrow", ".to"].map(
    part => tab.bounding_boxes(css(".gate-ends {part}"))
  ) else panic("there are three")
  expect arrows.size == count and tab.texts(css(".gate-ends .arrow")).all(it => it == "→")
  rooms = tab.bounding_boxes(css("td:has(.gate-ends), .panel-header p"))
  for i, arrow in arrows {
    (from, to, middle) = (froms[i], tos[i], arrow.y + arrow.height / 2.0)
    expect 0.0 <= to.x - (arrow.x + arrow.width) <= 10.0 and to.y <= middle <= to.y + to.height
    expect from.x + from.width <= arrow.x or from.y + from.height <= middle
    expect to.x + to.width <= rooms[i].x + rooms[i].width + 0.5
  }
}

test "an arrow points at the zone that its gate leads to, in Hebrew and Arabic too"
    with scenarios, test_tabs {
  play(() => {
    admin = signed_in("admin")
    pairs: List<(Text, Text)> = [
      ("חניה", "במה ראשית"), ("مخيم", "المسرح"), ("חניה", "Arena"), ("Arena", "مخيم"),
    ]
    gates = add_gates(admin, pairs)
    tab = admin.open_tab("/gates")
    expect tab.texts(css("tbody td:nth-child(2)")) == pairs.map(((from, to)) => "{from} → {to}")
    expect_arrows_point_on(tab, 4)
    for i, id in gates {
      tab.visit("/map?gate={id}")
      expect tab.texts(css(".panel-header p")) == ["{pairs[i].0} → {pairs[i].1}"]
      expect_arrows_point_on(tab, 1)
    }
  })
}

// A name of each kind that could reorder the text around it, or push it onto another line.
const names: List<Text> = [
  "Arena",
  "חניה",
  "المسرح",
  "12",
  "٣٤",
  "Gate ב",
  "שער B",
  "\u{200f}Mark",
  "Override\u{202e}",
  "Isolate\u{2067}",
  "\u{2069}\u{2069}שבור",
  "שורה\u{2029}חדשה",
  "The Very Long Name Of A Far Camping Site",
  "החניה הצפונית הגדולה של האמנים והצוותים",
]

test "an arrow points at its zone between any two kinds of name, on a desk or a phone"
    with scenarios, test_tabs {
  set_time_limit(2m)
  width = each(1280, 390)
  play(() => {
    admin = signed_in("admin")
    pairs = names.flat_map(from => names.filter(to => to != from).map(to => (from, to)))
    gates = add_gates(admin, pairs)
    tab = admin.open_tab("/gates")
    tab.resize(width, 800)
    for i, page in pairs.chunks(25) {
      if i > 0 { tab.click("Next page") }
      expect_arrows_point_on(tab, page.size)
      expect not tab.overflows_horizontally(css("html"))
    }

    // The panel draws the same view, with less room. Here each name leads to the next.
    for i in 0..names.size {
      tab.visit("/map?gate={gates[min(i * names.size, gates.size - 1)]}")
      expect_arrows_point_on(tab, 1)
    }
  })
}
