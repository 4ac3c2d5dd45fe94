// Users' names, from /etc/passwd.
import io

pub type Users { names: Frozen<Map<Int, Text>> }

// If the file can't be read, nobody has a name.
pub fn Users.read() -> Users {
  Users.parse(io.read("/etc/passwd") catch _ { List<u8>() })
}

// Reads lines of "name:password:number:…". As for ls and ps, a number's first name wins.
pub fn Users.parse(file: [u8]) -> Users {
  var names = Map<Int, Text>()
  for line in file.split('\n') {
    [name, _, digits, ..] = line.trim_start().split(':').list() else continue
    number = digits.to_int() else continue

    // These start a comment, and a reference to a directory service.
    if name.first() is none | some('#' | '+' | '-') { continue }
    if not names.has(number) { names[number] = name.utf8_lossy() }
  }

  Users { names: Frozen.of(names) }
}

pub fn Users.name_or_number(self, user: Int) -> Text { @names.get(user) else "{user}" }
