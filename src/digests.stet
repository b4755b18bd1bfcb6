// An upload's Content-Digest header (RFC 9530), which lists digests such as `sha-256=:BASE64:`.
import codec
import error

// Fails unless each sha-256 digest in the header is this checksum.
pub fn check(header: Str, sha256: Str) {
  error.check(
    checksums_in(header).all(claimed => claimed == sha256),
    "the body doesn't match its Content-Digest",
    code: "wrong_digest",
  )
}

// Fails unless each sha-256 digest in the header could be a checksum.
pub fn check_form(header: Str) { _ = checksums_in(header) }

// They're in hex, as a file's is. Other algorithms are ignored, and so are a digest's parameters.
fn checksums_in(header: Str) -> List<Text> {
  var checksums = List<Text>()
  for member in header.split(',') {
    (algorithm, value) = member.cut(';').0.cut('=')
    if not algorithm.trim().equals_no_case_ascii("sha-256") { continue }

    checksum = parse_checksum((value else "").trim()) else fail error.bad_request(
      "a sha-256 is 32 bytes in base64 between colons",
      code: "bad_digest",
    )
    checksums.push(checksum)
  }

  checksums
}

fn parse_checksum(value: Str) -> Text? {
  encoded = try (try value.strip_prefix(":")).strip_suffix(":")
  options = codec.Base64Options { url: false, padded: encoded.ends_with("=") }
  digest = try codec.from_base64_exact(encoded, options)
  if digest.size == 32 { codec.hex(digest) } else { none }
}
