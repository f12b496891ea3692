// Recognizes what desktops leave behind when someone merely looks at a folder.
//
// Lock files and trash folders aren't here, since they show that someone was at work.
import glob

// These are in lower case, because Windows and macOS write them in any case.
const file_names: List<Text> = [
  ".ds_store",
  ".localized",
  "icon\r",
  "thumbs.db",
  "thumbs.db:encryptable",
  "ehthumbs.db",
  "ehthumbs_vista.db",
  "desktop.ini",
  ".directory",
]

const folder_names: List<Text> = [
  ".appledouble",
  ".spotlight-v100",
  ".fseventsd",
  "__macosx",
  "@eadir",
  ".thumbnails",
]

// `patterns` are the operator's own, for litter that isn't known here.
pub fn is_litter_file(name: Str, patterns: [Text]) -> Bool {
  name.starts_with("._")
    or file_names.any(known => name.equals_no_case_ascii(known))
    or patterns.any(pattern => glob.matches_wildcard(pattern, name))
}

// Whether everything in a folder of this name is litter.
pub fn is_litter_folder(name: Str) -> Bool {
  folder_names.any(known => name.equals_no_case_ascii(known))
}

test "litter is known by its whole name, in any case" {
  expect is_litter_file(each(".DS_Store", "THUMBS.DB", "Desktop.ini", "._paper.pdf", "Icon\r"), [])
  expect not is_litter_file(each("my.DS_Store", "thumbs.db.bak", "Icon", ".bashrc", "~$a.doc"), [])
  expect is_litter_folder("@eaDir") and not is_litter_folder(each(".git", ".Trash-1000", "._x"))
}

test "each desktop's litter is known, as that desktop spells it" {
  for name in [
    ".localized", "Thumbs.db:encryptable", "ehthumbs.db", "ehthumbs_vista.db", ".directory",
  ] {
    expect is_litter_file(name, [])
  }

  for name in [".AppleDouble", ".Spotlight-V100", ".fseventsd", "__MACOSX", ".thumbnails"] {
    expect is_litter_folder(name)
  }
}

test "the operator's patterns name more litter" {
  expect is_litter_file("a.pek", ["*.xmp", "*.pek"]) and not is_litter_file("a.wav", ["*.pek"])
}
