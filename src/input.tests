fn pass_of(satellite: Str, start: Int, end: Int) -> Pass {
  Pass { satellite, span: Span { start, end } }
}

test "passes and outages are read in the order of their lines" {
  expect read_passes("satellite,rise,set\nNOAA 19,10,20\nISS,-5,-5\n")
    == [pass_of("NOAA 19", 10, 20), pass_of("ISS", -5, -5)]
  expect read_outages("start,end\n7,9\n1,1")
    == [Span { start: 7, end: 9 }, Span { start: 1, end: 1 }]
  expect read_passes("satellite,rise,set\n").is_empty()
  expect read_outages("start,end\n").is_empty()
}

test "a spreadsheet's export is read" {
  text = "\u{feff}Set, Rise, Elevation, Satellite\r\n\r\n20, 10 ,45.5,\"Aqua, EOS\u{a0}\"\r\n"
  expect read_passes(text) == [pass_of("Aqua, EOS", 10, 20)]
}

test "a file with no header is refused, even if it has one line or none" {
  expect read_outages("100,200\n") fails BadLine { line: 1, problem: :no_column("start") }
  expect read_outages("") fails BadLine { line: 1, problem: :no_column("start") }
  expect read_passes("satellite,rise\n") fails BadLine { line: 1, problem: :no_column("set") }
}

test "a row that makes no sense is refused, by its line" {
  expect read_passes("satellite,rise,set\na,1,2\n\na,5,4\n") fails BadLine {
    line: 4,
    problem: :sets_before_rise,
  }

  expect read_passes("satellite,rise,set\n ,1,2\n") fails BadLine {
    line: 2,
    problem: :no_satellite,
  }

  expect read_outages("start,end\n5,4\n") fails BadLine { line: 2, problem: :ends_before_start }
  expect read_outages("start,end\n5\n") fails csv.ParseError { line: 2, kind: :wrong_cell_count }
}

test "a time has to be a whole number that fits an Int" {
  time = each("", "1.5", "noon", "9223372036854775808")
  expect read_outages("start,end\n0,{time}\n") fails csv.RecordError { column: "end", line: 2, .. }
}

test "any span reads back" (span: Span) {
  expect read_outages("start,end\n{span.start},{span.end}\n") == [span]
  expect read_passes("satellite,rise,set\na,{span.start},{span.end}\n")
    == [Pass { satellite: "a", span }]
}
