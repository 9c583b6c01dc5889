import system { FakeDisk }

with Fs, Disk, FileInfo, FileControl = FakeDisk.new()

// A word's form has the rank of its number here, and its list is its own key.
test "every word's list is found, and no other word's is" {
  size = each(0, 1, usual_group_size - 1, usual_group_size, 20 * usual_group_size)
  keys = List.filled_by(size, n => "w{n}")
  entries = List
    .filled_by(size, n => Entry { home: home(keys[n], group_count(size)), form: u32(n) })
    .sorted_by(entry => entry.home.group)
  lists = entries.map(entry => keys[entry.form])
  (bytes, layout) = encode(entries, lists.map(list => Size(list.size)), lists_at: 8)
  Fs.files["a"] = sealed.sealing(concat([lists.join(""), bytes]))
  file = sealed.open("a")

  for key in keys + ["", "w", "w{size}", "я"] {
    found = find(file, layout, key, form => keys[form] == key)
    expect found.map(list => file.read(list).utf8_lossy()) == keys.first_where(each => each == key)
  }
}
