import ./samples { label }

fn named(rules: Str, path: Str, numbering: Numbering = :fdi) -> Naming? {
  Names { numbering, rules: parse_rules(rules) }.read(path)
}

const exports = [
  `ignore old/*`,
  `scan   prep {teeth}.ply`,
  `design *-{teeth}-*_cad.stl`,
  `mill   *-{teeth}.nc`,
].join("\n")

test "a rule gives a file its stage and teeth" {
  expect named(exports, "PREP 21.ply") == label(:scan, [21])
  expect named(exports, "00012-14-crown_cad.stl") == label(:design, [14])
  expect named(exports, "cam/00012-35-37.nc") == label(:milling, [35, 36, 37])
}

test "the first rule that matches decides, and built-in names come last" {
  expect named(exports, each("old/00012-14.nc", "old/scan-14.stl", "old/notes.txt")) is none
  expect named(`mill *-{teeth}.nc` + "\nignore old/*", "old/a-14.nc") == label(:milling, [14])
  expect named(exports, "scan-14.nc") == label(:milling, [14])
  expect named(exports, "scan-14.stl") == label(:scan, [14])
  expect named(exports, "scan-upper.stl") == :unclear
  expect named(exports, "Smile Design mill-14.nc") == label(:milling, [14])
  expect named(exports, "Smile Design scan-14.stl") == :ambiguous
}

test "a jaw's scan is for all of its teeth, milk teeth too, and for no others" {
  (jaw, numbering, spans) = each(
    ("upper", Numbering.fdi, "18-28+55-65"),
    ("lower", :fdi, "48-38+85-75"),
    ("upper", :universal, "1-16"),
    ("lower", :universal, "17-32"),
  )

  :labeled(scan) = labels.read("scan-{spans}.stl", numbering) else panic("these are teeth")
  rule = "{jaw} *-{jaw}Jaw.*"
  expect named(rule, "14-{jaw}jaw.stl", numbering)
    == :labeled(Label { ..scan, jaw: Jaw.from_name(jaw) })
  expect named(rule, "14-{jaw}jaw.png", numbering) == :paperwork
}

test "a run is read as it would be after a stage" {
  between = each("-", "+", "_", " ", ", ", " – ", "-#", " (", " (#", "&")
  run = "{each("3", "03", "14", "40")}{between}{each("5", "16", "21")}"
  numbering = each(Numbering.all)
  built_in = labels.read("mill-{run}.nc", numbering)
  expect named(exports, "00012-{run}.nc", numbering)
    == if built_in is :unclear { :unclear_by_rule } else { built_in }
}

test "several runs that fit, or one that isn't teeth, are unclear, whatever would match next" {
  rules = "{exports}\nignore *"
  path = each("2027-11-12-00012-14-crown_cad.stl", "a-14-b-14-c_cad.stl", "mill-14-44.nc", "a-3.nc")
  expect named(rules, path) == :unclear_by_rule
}

test "a note or a picture never becomes work" {
  expect named(`scan *{teeth}*`, each("14.JPG", "40.txt", "14 and 15.pdf", "scan.png"))
    == :paperwork
  expect named(exports, "notes.txt") == :unrelated
}

test "a name that gives no stage and matches no rule is unforeseen, but only with a names file" {
  path = each("retake.ply", "14-16.nc", "00012-14.nc.part")
  expect named(each("", exports), path) == :unforeseen
  expect Names { numbering: :fdi }.read(path) == :unrelated
}

test "blank lines, comments, Windows line ends and spaces around a pattern don't count" {
  expect parse_rules("\u{feff}# Ours\r\n\r\n \t\r\n  # ignore *\r\n ignore\t my #1/* \r")
    == [:ignore(Wildcard("my #1/*"))]
}

test "the first bad line is refused, counting every line" {
  (line, mistake) = each(
    (`bite *-TotalJaw.stl`, Mistake.unknown_kind),
    (`milling {teeth}.nc`, :unknown_kind),
    (`ignore*`, :unknown_kind),
    (`ignore  `, :no_pattern),
    (`scan`, :no_pattern),
    (`mill *.nc`, :needs_teeth),
    (`design {teeth}/{teeth}.stl`, :needs_teeth),
    (`lower`, :no_pattern),
    (`upper *-{teeth}.stl`, :has_teeth),
    (`ignore {teeth}.dcm`, :has_teeth),
  )

  expect parse_rules("# Ours\r\n\nignore old/*\n{line}\nnonsense\n") fails BadLine {
    number: 4,
    mistake,
  }
}
