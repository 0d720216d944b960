// A name is one line, so that it can't forge a paragraph in a letter. `Name` doesn't say so,
// since one in older data may have anything in it (older_data.stet).
import calls

// The control characters, and Unicode's line and paragraph separators.
fn is_control(c: Char) -> Bool {
  c is '\u{0}'..='\u{1f}' | '\u{7f}'..='\u{9f}' | '\u{2028}' | '\u{2029}'
}

pub fn is_one_line(name: Str) -> Bool {
  claim result == (control_count(name) == 0)

  not name.char_list().any(is_control)
}

pub fn check(name: Str, field: Str) {
  if not is_one_line(name) {
    fail calls.invalid("Enter a name on one line, with no tabs or hidden characters.", field: field)
  }
}

// Ends each line, and puts a space in place of any control character that's in one.
pub fn as_lines(lines: [Text]) -> Text {
  claim control_count(result) == lines.size

  var text = ""
  for done, line in lines {
    invariant control_count(text) == done

    for c in line.chars {
      invariant control_count(text) == done

      text.push_char(if is_control(c) { ' ' } else { c })
    }

    text.push_char('\n')
  }

  text
}

// Every kind of line break is one of these.
pub spec fn control_count(text: [u8]) -> Int {
  utf8_chars(text).count(code => code < 32 or 127 <= code < 160 or code == 0x2028 or code == 0x2029)
}
