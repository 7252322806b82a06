// The wristbands that should no longer be worn.
