// How a report's lines are followed as they're added to its text.
part of report

spec fn are_written_terms(written: [WrittenTerm], terms: [Term], names: [Text]) -> Bool {
  written.size == terms.size and every i, term in terms {
    term.variable < names.size
      and written[i].name == names[term.variable]
      and term.coefficient.equals(written[i].coefficient)
  }
}

spec fn is_printable_ascii(text: [u8]) -> Bool {
  every byte in text { ' ' <= byte < 128 }
}

spec fn is_heading(line: [u8]) -> Bool {
  is_printable_ascii(line) and line.size > 2 and line[0] == '#' and line[2] != ' '
}

spec fn all_begin(beginning: [u8], lines: [Text]) -> Bool {
  every line in lines { line.starts_with(beginning) and is_one_line(line) }
}

spec fn has_whole_lines(text: [u8]) -> Bool {
  (text.size == 0 or text[text.size - 1] == '\n')
    and every line in text.line_list() { is_one_line(line) }
}

spec fn is_page(text: [u8], statements: [List<u8>], items: [List<u8>]) -> Bool {
  has_whole_lines(text)
    and statements_in(text.line_list()) == statements
    and items_in(text.line_list()) == items
}

proof fn all_are_statements(keyword: [u8], lines: [Text]) {
  require all_begin(keyword, lines), not notation.is_remark(keyword)
  claim statements_in(lines) == lines and items_in(lines).size == 0
}

proof fn all_are_items(lines: [Text]) {
  require all_begin("#   ", lines)
  claim items_in(lines) == lines and statements_in(lines).size == 0
}

proof fn one_more_line(text: [u8], line: [u8]) {
  require text.size == 0 or text[text.size - 1] == '\n', is_one_line(line)
  decreases text.size
  claim (text + line + "\n").line_list() == text.line_list() + [line]

  notation.bytes_of_line(line)
  if text.size > 0 {
    end = text.find_or_end('\n')
    one_more_line(text[end + 1..], line)
  }
}

proof fn name_ends_one_line(before: [u8], name: [u8]) {
  require is_printable_ascii(before), is_name(name)
  claim is_one_line(before + name)

  notation.ascii_is_one_line(before)
}

proof fn equation_is_one_line(keyword: [u8], name: [u8], right: [u8]) {
  require is_printable_ascii(keyword), is_name(name), is_plain(right)
  claim is_one_line(keyword + " " + name + " = " + right)

  name_ends_one_line(keyword + " ", name)
}
