// Facts about splitting text at a separator, for other modules' proofs.

pub proof fn parts_lack_separator(text: [u8], separator: u8) {
  claim every part in text.parts(separator) { not part.has(separator) }
}

pub proof fn split_undoes_join(parts: [[u8]], separator: u8) {
  require parts.size > 0, every part in parts { not part.has(separator) }
  claim parts.join([separator]).parts(separator) == parts
}

pub proof fn cut_skips_start(start: [u8], rest: [u8], separator: u8) {
  require not start.has(separator)
  claim (start + rest).cut(separator).1 == rest.cut(separator).1
}
