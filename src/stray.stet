// Recognizes HTTP, TLS and STUN, which a web page can make its visitor's browser send to any port.
import ./protocol

const stun_cookie: u32 = 0x2112_a442

// `opening` is all that has arrived on a new connection.
pub fn is_stray(opening: [u8]) -> Bool {
  claim never panics

  // A connection that may begin with a request is judged by its fifth to eighth bytes alone.
  claim if opening.be16(0) is some(size) and size <= 16 {
    result == (opening.be32(4) == 0x2112_a442)
  }

  // Plain STUN is the only one whose start can be read as a request.
  if opening.be32(4) == stun_cookie { return true }
  if opening.be16(0) is some(size) and size <= protocol.max_request_size { return false }
  is_framed_stun(opening) or is_tls(opening) or is_http(opening)
}

// RFC 4571 puts a size in front of the message.
fn is_framed_stun(opening: [u8]) -> Bool { opening.be32(6) == stun_cookie }

// A handshake record that holds a ClientHello.
fn is_tls(opening: [u8]) -> Bool { opening is [0x16, 0x03, _, _, _, 0x01, ..] }

// A path is enough, since a long one's version may not have arrived yet.
fn is_http(opening: [u8]) -> Bool {
  (line, _) = opening.cut('\n')
  (method, some(rest)) = line.cut(' ') else return false
  method.all(it => it.is_letter() or it == '-')
    and (rest.starts_with("/") or rest.contains(" HTTP/"))
}
