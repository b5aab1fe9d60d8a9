// Record lines that tests of several subjects publish.

// Makes the zone large enough that a small difference is worth sending.
pub const padding = "+ padding 60 TXT {"x".repeat(200)}"

// Spells out lines such as "+ shop ns1", which are separated by commas.
pub fn delegations(short: Str) -> List<Text> {
  short.split(',').map(line => {
    [sign, name, server] = line.words().list()[..] else panic("a bad line: {line}")
    "{sign} {name}.example 3600 NS {server}.host.net"
  })
}
