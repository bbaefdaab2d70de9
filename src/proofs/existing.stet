// Why splitting a table into lines loses none of them.
part of existing

proof fn statements_in_line(text: [u8], end: Int, is_settled: Bool) {
  require 0 <= end <= text.size, every i in 0..end { text[i] != '\n' and text[i] != '\r' }
  require end == text.size or text[end] == '\n' or text[end] == '\r'

  spec is_blank = text[..end].cut('#').0.all(byte => byte.is_space())
  claim statements_in(text, is_settled)
    == statements_in(text[end..], false) + if is_settled or is_blank { 0 } else { 1 }

  decreases end

  if end > 0 {
    statements_in_line(text[1..], end - 1, is_settled or not text[0].is_space())
  }
}
