// These messages are made up, and use only names and addresses that are reserved for examples.

const invoice_headers: Str = embed "samples/invoice.txt"
const clock_headers: Str = embed "samples/clock.txt"
const forgery_headers: Str = embed "samples/forgery.txt"
const scanner_headers: Str = embed "samples/scanner.txt"

pub table Sample | title: Str           | question: Str                   | headers: Str {
  invoice        | "The late invoice"   | "Where did nine hours go?"      | invoice_headers
  clock          | "The wrong clock"    | "Three hours, or nine seconds?" | clock_headers
  forgery        | "The boss's request" | "Did it come from inside?"      | forgery_headers
  scanner        | "The customs papers" | "Is this one our fault?"        | scanner_headers
}
