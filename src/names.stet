// What kind of file a name stands for, and how names are matched.
import unicode

const page_extensions: List<Text> = [
  "ai", "avif", "bmp", "eps", "gif", "jp2", "jpeg", "jpg", "jxl", "pdf", "png", "psb", "psd", "svg",
  "tif", "tiff", "webp",
]

// Returns the name's extension in lower case, or "" if it has none.
pub fn extension(name: Str) -> Text { (name.cut_last('.').1 else "").lower_ascii() }

pub fn is_page(name: Str) -> Bool { page_extensions.has(extension(name)) }

// Whether it's hidden, or something that a file manager leaves in folders.
pub fn is_clutter(name: Str) -> Bool {
  name.starts_with(".") or name.lower_ascii() is "thumbs.db" | "desktop.ini"
}

// Whether it's hidden and may be someone's work, unlike the files that a Mac makes for itself.
pub fn is_hidden_work(name: Str) -> Bool {
  name.starts_with(".") and not name.starts_with("._") and name != ".DS_Store"
}

// A Mac may spell "が" as two characters in a file's name, where an editor writes one.
pub fn normalized(name: Str) -> Text { unicode.nfc(name) }
