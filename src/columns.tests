test memory_text {
  0          => "0K"
  10_239     => "10239K"
  10_240     => "10M"
  10_485_759 => "10239M"
  10_485_760 => "10G"
}

test age_text {
  999ms   => "0s"
  59s     => "59s"
  60s     => "1m"
  3599s   => "59m"
  3600s   => "1h"
  86_399s => "23h"
  86_400s => "1d"
}

test "numbers are rounded down, and one that can't be read is a dash" {
  users = Users.parse("nobody:x:65534:")
  figures = Figures { user: 65534, cpu: 1_509_999, memory_kib: 12_287, age: 119.9s }
  expect Column.all.map(each => each.text(figures, users)).join(" ") == "nobody 150 11M 1m"
  expect Column.all.map(each => each.text(Figures {}, users)).join(" ") == "- - - -"
}

test "columns are dropped in order, and only while Command would have under 24" {
  (width, titles, command_width) = each(
    (63, "PID User CPU Memory Age Command", 24),
    (62, "PID User CPU Memory Command", 29),
    (57, "PID User CPU Memory Command", 24),
    (56, "PID CPU Memory Command", 34),
    (46, "PID CPU Memory Command", 24),
    (45, "PID CPU Command", 30),
    (39, "PID CPU Command", 24),
    (38, "PID Command", 29),
    (0, "PID Command", 0),
  )

  layout = Layout.new([ui.TableColumn { title: "PID", width: :fixed(7) }], width)
  expect layout.columns.map(column => column.title).join(" ") == titles
  expect layout.command_width == command_width
}
