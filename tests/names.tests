// The store shares its folder with other people's files.

import file_details
import flushstore { Store }
import system { FakeDisk }
import ../device { Device }
import ../engine/pages
import ../harness/common { folder, put }
import ./helpers { text_at }

with Fs, Disk, FileInfo, FileControl = FakeDisk.new()

data OtherFile { name: Text, bytes: List<u8> }

fn share_the_folder(earlier: [OtherFile], later: [OtherFile]) {
  for file in earlier { Fs.write_file(file.name, file.bytes) }
  with Device = folder(".") {
    var store = Store.open()
    expect store.next_id()?.epoch == 1 and put(edit store, "a", "1") == :committed
  }

  for file in later { Fs.write_file(file.name, file.bytes) }
  with Device = folder(".") {
    var store = Store.open()
    expect store.next_id()?.epoch == 2 and put(edit store, "b", "2") == :committed
    store.checkpoint()
  }

  with Device = folder(".") {
    store = Store.open()
    expect store.read_only_cause is none
    expect text_at(store, "a") == "1" and text_at(store, "b") == "2"
  }

  for name, bytes in Map.of(earlier + later, file => (file.name, file.bytes)) {
    expect Fs.files.get(name) == bytes
  }
}

fn text_file(name: Str, text: Str = "a line of text\n") -> OtherFile {
  OtherFile { name, bytes: text.bytes }
}

test "an application's logs are left alone, whether they came before the store or after" {
  share_the_folder(
    [text_file("20270105.log"), text_file("20270106.log", "")],
    [text_file("20270107.log"), text_file("00000003.pages")],
  )
}

test "a folder, a lock or some text that's named as an old store's file isn't taken for one" {
  Fs.write_file("00000001.log/notes", "text")
  share_the_folder([text_file("00000003.pages"), text_file("lock", "")], [])
}

test "a log that can't be read doesn't stop a new store, if it's too short to be an old one's" {
  Fs.write_file("20270105.log", "a line of text\n")
  file_details.chmod("20270105.log", 0)
  share_the_folder([], [])
}

// Small numbers are the ones that the store itself is using.
data Drawn { number: u8, is_dated: Bool, ending: Ending, bytes: List<u8>, is_long: Bool }
type Ending = log | pages | txt | lock

fn Drawn.file(self) -> OtherFile {
  number = if @is_dated { 20_270_101 + Int(@number) } else { Int(@number) % 8 }
  OtherFile {
    name: if @ending is :lock { "lock" } else { "{number.zero_pad(8)}.{@ending.name}" },
    bytes: if @is_long { @bytes + List.filled(8192, u8('x')) } else { @bytes },
  }
}

test "no ordinary file is changed, or changes the store" (
  earlier: List<Drawn>,
  later: List<Drawn>,
) {
  // A file with both the name and the bytes of an old store's pages is taken for them, and refused.
  ordinary = earlier.filter(drawn => {
    drawn.ending is not :pages or not pages.is_page_file(drawn.file().bytes)
  })

  share_the_folder(ordinary.map(drawn => drawn.file()), later.map(drawn => drawn.file()))
}
