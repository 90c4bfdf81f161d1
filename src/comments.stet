// The comments that a mail field may have, in parentheses (RFC 5322, 3.2.2).

// Returns a field's value with a space for each comment, and trimmed. It's none if the value leaves
// a comment or a quotation open.
pub fn without_comments(value: Str) -> Text? {
  var bare = "", comment_depth = 0, is_quoted = false, is_escaped = false
  for c in value.chars {
    if comment_depth == 0 {
      bare.push_char(if c == '(' and not is_quoted { ' ' } else { c })
    }

    if is_escaped {
      is_escaped = false
      continue
    }

    match c {
      '\\' if is_quoted or comment_depth > 0 => is_escaped = true
      '"' if comment_depth == 0 => is_quoted = not is_quoted
      '(' if not is_quoted => comment_depth += 1
      ')' if comment_depth > 0 => comment_depth -= 1
      else => {}
    }
  }

  if comment_depth > 0 or is_quoted { none } else { bare.trim() }
}
