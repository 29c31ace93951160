// Recognizes what a web page can have its visitor's browser send to any port. The listener can do
// this too, but it would take a command such as `cancel p HTTP/1.1` for HTTP.
import ./request

const in_methods =
  ascii_set_where(byte => byte.is_letter() or byte.is_digit() or "!#$%&'*+-.^_`|~".has(byte))

const in_versions = ascii_set("0123456789.")
const stun_cookie = 0x2112a442

// `input` is all that a connection has sent so far.
pub fn is_opening(input: [u8]) -> Bool {
  is_tls_hello(input) or is_stun(input) or is_http_request(input)
}

// A handshake record, which holds a ClientHello. Each gives 3 as its major version.
fn is_tls_hello(input: [u8]) -> Bool { input is [0x16, 3, _, _, _, 1, _, _, _, 3, ..] }

// The cookie could also be the start of a mistyped name after `tle`.
fn is_stun(input: [u8]) -> Bool {
  input.be32(4) == stun_cookie and not request.begins_with_verb(input)
}

fn is_http_request(input: [u8]) -> Bool {
  [method, target, rest] = input.split_n(' ', 3) else return false
  version = rest.strip_prefix("HTTP/") else return false
  method.size > 0
    and method.all(byte => in_methods.has(byte))
    and not request.begins_with_verb(method)
    and target.all(byte => byte > ' ')
    and version.get(version.skip(0, in_versions)) is some('\r' | '\n')
}

expect is_opening(each("POST /a?b=é HTTP/1.0\n", "PRI * HTTP/2.0\r\n", "M-SEARCH * HTTP/1.1\r\n"))
expect not is_opening(each("", "GET /\n", "GET / HTTP/1.1", "GET / HTTP/1.1 x\n", " / HTTP/1.1\n"))
expect not is_opening(each("point / HTTP/1.1\n", "\nGET / HTTP/1.1\n", "GET /\n HTTP/1.1\n"))
