import ./samples { label }

test "each stage is recognized" {
  expect read("scan-14.stl", :fdi) == label(:scan, [14])
  expect read("design-14.stl", :fdi) == label(:design, [14])
  expect read(each("mill-14.nc", "milling-14.nc"), :fdi) == label(:milling, [14])
}

test "the ways that people name one tooth's scan" {
  path = each(
    "Scan_14.STL",
    "scan14.3mf",
    "1042 Müller rescan #14.ply",
    "scan-upper-tooth14.stl",
    "scan-14-v2.stl",
    "scan-14 (2).stl",
    "scan-14 copy 2.stl",
    "scan-14-2027-01-15.stl",
    "scan (14).stl",
    "scans/14.stl",
    "scans/14/upper.stl",
    "design/scan-14.stl",
  )

  expect read(path, :fdi) == label(:scan, [14])
}

test "a dash between teeth includes those in between" {
  path = each("mill-14-16.nc", "mill-16-14.nc", "mill-14-15-16.nc", "mill 14 to 16", "mill 14–16")
  expect read(path, :fdi) == label(:milling, [14, 15, 16])
  expect read("mill-12-22.nc", :fdi) == label(:milling, [11, 12, 21, 22])
  expect read("mill-3-5.nc", :universal) == label(:milling, [3, 4, 5])
}

test "separators other than a dash list teeth" {
  path = each("scan-14+16.stl", "scan_16_14.stl", "scan 14, 16.stl", "scan-14-and-16.stl")
  expect read(path, :fdi) == label(:scan, [14, 16])
}

test "a stage without proper teeth is unclear, and not passed over" {
  path = each("scan.stl", "scan-3.stl", "scan-14-44.stl", "14-scan.stl", "scan1415", "scans/a.stl")
  expect read(path, :fdi) == :unclear
}

test "a file that names no stage is unrelated" {
  expect read(each("", "notes.txt", "photos/14.jpg", "miller-14.pdf"), :fdi) == :unrelated
}

test "any name can be read" (path: Text, numbering: Numbering) {
  if read("scan{path}", numbering) is :labeled(found) { expect found.teeth.is_sorted() }
}

// The ways to write a bridge, from tooth 14 to 16 or from tooth 3 to 5.
fn bridge_ends(numbering: Numbering) -> (Int, Int) {
  if numbering is :fdi { (14, 16) } else { (3, 5) }
}

test "however a range's ends and its dash are written, it has the teeth in between" {
  numbering = each(Numbering.all)
  (first, last) = bridge_ends(numbering)
  prefix = each("", "#", "# ", "t", "tooth ", "tooth_", "tooth-", "Tooth #")
  dash = each("-", " - ", " -", "- ", "--", "_-_", "–", " — ", "‑", " to ", "-to-", " thru ")
  ending = each(".nc", "-v2.nc", " (2).nc", " - Copy (2).nc", "-12mm.nc", "-3shape.3mf")
  expect read("mill {prefix}{first}{dash}{prefix}{last}{ending}", numbering)
    == label(:milling, [first, first + 1, last])
}

test "however a list is written, it has just the teeth that it gives" {
  prefix = each("", "#", "t", "tooth ", "tooth-")
  comma = each("+", "_", " ", ", ", "-and-", "-&-", " + ", "/")
  expect read("scan {prefix}14{comma}{prefix}16.stl", :fdi) == label(:scan, [14, 16])
}

test "a name that can't be made out is unclear, and never short of a tooth" {
  numbering = each(Numbering.all)
  (first, last) = bridge_ends(numbering)
  middle = first + 1
  numbers = each(
    "{first}-{last}v2",
    "{first}+{middle}+{last}V2",
    "{first} ({middle}) {last}",
    "{first} ({middle}, {last})",
    "{first} (#{middle}) #{last}",
    "{first} (pontic {middle}) {last}",
    "{first} ({first}-{last})",
    "{first} copy {middle}-{last}",
  )

  naming = read("mill-{numbers}.nc", numbering)
  expect naming == :unclear or naming == label(:milling, [first, middle, last])
  expect read("mill-14-16{each("b", "final", "é")}.nc", :fdi) == :unclear
}

test "before the extension, a letter that's stuck to any tooth leaves the teeth unclear" {
  tooth = each(2..=32)
  stuck = "{tooth}{each("a", "B", "z", "é", "b2")}"
  path = each(
    "mill-1-{stuck}.nc",
    "mill-1+{stuck}",
    "mill-{stuck}-1.7z",
    "mill-1.{stuck}.nc",
    "mill-1 (2) {stuck}.nc",
    "Dr. Lee mill-1-{stuck}",
    "mill/1-{stuck}.nc",
    "mill/1.{stuck}/top.nc",
  )

  expect read(path, :universal) == :unclear
}

test "an extension, a measure or a word that begins with a digit is no tooth" {
  ending = each(".7z", ".7Z", ".stl.7z", ".3mf", "-3shape.stl", "-5mm.stl", "-6°.stl")
  expect read("scan-14{ending}", each(Numbering.all)) == label(:scan, [14])
  expect read("scan-14-3d.stl", :fdi) == label(:scan, [14])
  expect read("scan-3-3d.stl", :universal) == label(:scan, [3])
}

test "in a name with no stage word, any word that ends in scan reads as scan does" {
  word = each("PrepScan", "UPPERJAWSCAN", "3Dscan", "12scan", "Präpscan", "designscan")
  start = each("", "1042 Müller ", "14-", "inbox/", "designs/", "scans/15/")
  rest = each("-14.stl", "14.ply", " #14 to #16 (2).stl", ".stl", "-upper.stl", "-14-16b.stl")
  numbering = each(Numbering.all)
  expect read("{start}{word}{rest}", numbering) == read("{start}scan{rest}", numbering)
}

test "a second word that ends in scan loses no tooth" {
  expect read("PrepScan14+BiteScan16.stl", :fdi) == label(:scan, [14, 16])
  expect read("PrepScan-14-{each("", "prep")}16scan.stl", :fdi) == :unclear
}

test "a word that ends in scan is no stage before a stage word, or in a folder's name" {
  expect read("Primescan design-14.stl", :fdi) == label(:design, [14])
  expect read("design-14 Primescan15.stl", :fdi) == :ambiguous
  expect read(each("Primescan/14.stl", "prep-14.stl", "scanbody-14.stl", "PrepScans-14.stl"), :fdi)
    == :unrelated
}

test "a note or a picture is known by its last extension, whatever its name or folder" {
  lower = each("txt", "log", "pdf", "doc", "docx", "jpg", "jpeg", "png", "heic")
  extension = each(lower.lower_ascii(), lower.upper_ascii())
  name = each("mill-14", "mill-14.nc", "design", "scans/upper", "PrepScan-14")
  expect read("{name}.{extension}", :fdi) == :paperwork
  expect read("order-14.{extension}", :fdi) == :unrelated
  for path in ["mill-14.{extension}.nc", "mill-14.{extension}/top", "mill-14-{extension}"] {
    expect read(path, :fdi) == label(:milling, [14])
  }
}

const stage_words: List<(Text, Stage)> = [
  ("scan", :scan),
  ("Scans", :scan),
  ("rescan", :scan),
  ("design", :design),
  ("DESIGNS", :design),
  ("redesign", :design),
  ("Mill", :milling),
  ("milling", :milling),
  ("remill", :milling),
]

test "wherever two stage words are in a name, it has a stage only if they agree" {
  ((first, stage), (second, other)) = (each(stage_words), each(stage_words))
  path = each(
    "{first} Street {second}-14.stl",
    "{first}-14 for {second}.stl",
    "{first}14_2027_{second}",
    "scans/{first}-14.{second}",
    "mill/{first} Street {second}/14.stl",
  )

  expect read(path, :fdi) == if stage == other { label(stage, [14]) } else { :ambiguous }
}

test "in a file's own name, a word that ends in scan has to agree with an earlier stage word" {
  (word, stage) = each(stage_words)
  path = each("Smile {word} PrepScan-14.stl", "{word}-14 Primescan.stl", "3Dscan {word} 14 3Dscan")
  expect read(path, :fdi) == if stage is :scan { label(stage, [14]) } else { :ambiguous }
  expect read(each("Primescan {word}-14.stl", "{word} PrepScan/14.stl"), :fdi) == label(stage, [14])
}

test "only the name that gives the stage counts, and a note stays a note" {
  expect read("Mill Street Dental scans/design-14.stl", :fdi) == label(:design, [14])
  expect read("Mill Street Dental/scans/14.stl", :fdi) == label(:scan, [14])
  expect read("scan-14 for design.pdf", :fdi) == :paperwork
}

type NamePart = digit | tooth | letter | version | word | stage | dash | space | slash | extension

type NameParts = List<NamePart> where it.size <= 6

fn spelled(parts: [NamePart]) -> Text {
  texts = ["3", "14", "b", "v2", "prep", "scan", "-", " ", "/", ".stl"]
  parts.map(part => copy texts[Int(part)]).join("")
}

test "a stage with a digit straight after it reads as if a dash came between" (rest: NameParts) {
  word = each("scan", "Rescan", "designs", "MILL", "PrepScan", "3Dscan", "Smile Design PrepScan")
  is_stage = stage_named(word.lower_ascii()) is not none or not rest.has(:slash)
  if not is_stage { return }  // A word that only ends in scan is none in a folder's name.

  (start, numbering) = (each("", "1042 ", "mill/"), each(Numbering.all))
  ending = "{each("3", "14", "003")}{spelled(rest)}"
  expect read("{start}{word}{ending}", numbering) == read("{start}{word}-{ending}", numbering)
}

test "a second stage in the same word makes a name ambiguous" {
  expect read("designs3scan14b", :fdi) == :ambiguous
}

test "any Unicode space reads as a plain one" {
  path = each("1042 rescan 14.stl", "scans 14/a", "mill 3 to 5 (2).nc", "Mill Street scan-14.stl")
  numbering = each(Numbering.all)
  for code in 0..=0xffff {
    space = Char.of(u32(code)) else continue
    if not space.is_space() and code is not 0x200b | 0xfeff { continue }
    expect read(path.replace(" ", "{space}"), numbering) == read(path, numbering)
  }
}

test "a range still reaches a tooth that's stuck to its stage" {
  expect read(each("scan14-scan16.stl", "PrepScan14-BiteScan16.stl"), :fdi)
    == label(:scan, [14, 15, 16])
}

test "to, thru and through make a range with any spaces, dashes or underscores around them" {
  numbering = each(Numbering.all)
  (first, last) = bridge_ends(numbering)
  gaps = [" ", "-", "_", " - ", "__", "–", "\u{a0}"]
  range = "{first}{each(gaps)}{each("to", "Thru", "THROUGH")}{each(gaps)}{each("", "#", "t")}{last}"
  expect read("scan-{range}.stl", numbering) == label(:scan, [first, first + 1, last])
}

test "whatever is stuck to another tooth, the name has that tooth or no clear teeth" {
  numbering = each(Numbering.all)
  (first, last) = bridge_ends(numbering)
  before = each("prep", "to", "and", "ok", "Präp", "t", "tooth", "teeth", "scan", "2nd", "BiteScan")
  after = each("", "b", "v2")
  path = each(
    "scan-{first}-{before}{last}{after}.stl",
    "PrepScan-{first}+{before}{last}{after}.stl",
    "scan-{before}{last}{after} {first}",
    "scan-{first} (2) {before}{last}{after}.stl",
    "scans/{first}/{before}{last}{after}/top.stl",
  )

  naming = read(path, numbering)
  expect naming == :unclear
    or (naming is :labeled(found) and found.teeth.any(tooth => tooth == last))
}

test "a version, a shade, a measure, a long number or an extension is no tooth" {
  ending =
    each("-v12.stl", "_V3b.stl", " A2.stl", "-B1v2.stl", "-98x16mm.stl", "-img012.stl", ".mp4")
  expect read("scan-14{ending}", each(Numbering.all)) == label(:scan, [14])
  expect read(each("scan-14-prep14.stl", "scan-prep14-14.stl"), :fdi) == label(:scan, [14])
}

test "a range word that's stuck to either end leaves the teeth unclear" {
  word = each("to", "thru", "through")
  expect read(each("scan-3{word} 5", "scan-3 {word}5", "scan-1+3{word}5"), :universal) == :unclear
}
