import server/scenarios
import ./festival
import ./main { play }
import ./scenes { sample_festival }

test "the sample's scores are those worked out by hand, and it's only loaded once" with scenarios {
  play(() => {
    admin = sample_festival()
    crews = copy admin.send(Server.festival.overview()).crews
    expect crews.map(crew => "{crew.details.name} {crew.score else -1}") == [
      "Noodle Bar 11", "Coffee Cart 11", "Stagehands 21", "Artist Liaison 12",
      "Photographers 16", "Cash Runners 21", "Medics 11", "Fireworks -1",
    ]
    expect admin.send(Server.sample.load()) fails e and e.message.contains("no zones yet")
  })
}
