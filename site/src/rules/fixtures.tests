import ./headers { read_headers }
import ./hop { Hop, read_hops }

// Takes the values of Received fields in the order of the journey.
pub fn hops_from(values: List<Text>) -> List<Hop> {
  read_hops(read_headers(values.reversed().map(value => "Received: {value}").join("\n")).fields)
}
