import system { FakeDisk }

with Fs, Disk = FakeDisk.new()

test "a user is shown by name, or else by number" {
  Fs.files["/etc/passwd"] = concat([
    "# old:x:1234:1234::/:/bin/sh\n+nis:x:1234:::\n:x:1234:\nbroken\nodd:x:many:\n\n",
    "root:x:0:0:",
    [0xff],
    ":/root:/bin/bash\ntoor:x:0:0::/:/bin/sh\nnobody:x:65534:1234::/:/bin/false",
  ])

  users = Users.read()
  expect [0, 65534, 1234].map(user => users.name_or_number(user)) == ["root", "nobody", "1234"]
}

test "if the names can't be read, every user is a number" {
  if each(false, true) {
    Fs.files["/etc/passwd"] = copy "root:x:0:0::/:/bin/sh\n".bytes
    Fs.denied = ["/etc/passwd"]
  }

  expect Users.read().name_or_number(0) == "0"
}
