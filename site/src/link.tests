import ./design { Proposal }
import ./testing/samples { detour, random_design }

test "a link reads back as the level that was shared" (seed: u64, name: Text) {
  design = random_design(seed, most_hinges: 7)
  named = Design.of(Proposal { ..design, name }) else design
  expect read_link(write_link(named)) == named
}

test "a link that's cut anywhere, or has any one character changed, isn't read" {
  link = write_link(detour())
  for at in 0..link.size {
    expect read_link(link[..at]) is none
    other = if link[at] == '1' { "2" } else { "1" }
    expect read_link("{link[..at]}{other}{link[at + 1..]}") is none
  }
}

test "a link that's whole but past the limits isn't read" {
  (from, to) =
    each(("Detour", " "), ("-3", "-7"), (`"x":8`, `"x":9223372036854775807`), ("up", "in"))
  encoded = codec.base64_url(json.encode(detour()).replace(from, to))
  expect read_link("{encoded}.{checksum(encoded)}") is none
}

test "no text makes the reader panic" (text: Text) { expect read_link(text) is none }

// Links are out in the world, so this is never to change.
test "a link that was sent still opens" {
  sent = "eyJuYW1lIjoiRGV0b3VyIiwic2t5IjoibW9ybmluZyIsImxheW91dCI6eyJzdGFydCI6WyJ1cCIsInVwIiwiZG93"
    + "biIsImRvd24iXSwid2F0ZXJfcm93IjotMywid2lyZV9yb3ciOjQsImxhbmRpbmciOnsieCI6OCwieSI6MH0sInRo"
    + "aW5ncyI6W3sic29ydCI6InBhcmNlbCIsImF0Ijp7IngiOjQsInkiOjJ9fSx7InNvcnQiOiJtYXN0IiwiYXQiOnsi"
    + "eCI6NSwieSI6LTF9fSx7InNvcnQiOiJwYXJjZWwiLCJhdCI6eyJ4IjotMSwieSI6M319XX19.3207087350"
  expect read_link(sent) == detour()
}
