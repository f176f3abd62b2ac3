// The files that the page offers to download.
import browser
import widgets/toasts
import ../forms/city_file { read_file, write_file }
import ../state/records

// A city that an earlier version saved may not be valid. It's still downloaded, since it may be the
// only copy.
pub fn download_city() {
  text = write_file(records.book)
  Files.download(File([text], "runaround.json"))
  _ = read_file(text) catch problem {
    warning = "This file won't open again. {problem.text} Mend that, and download another."
    toasts.show(warning, kind: :warning, duration: 0s)
    return
  }
}

pub fn download_unreadable(text: Str) { Files.download(File([text], "runaround-unreadable.json")) }
