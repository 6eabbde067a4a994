import ./replies

const readme: [u8] = embed "../README.md"

test "README.md lists just the words that a client can get" {
  errors = readme.utf8_lossy().cut_text("\n## Errors\n").1?.cut_text("\n## ").0
    else panic("README.md has no section on errors")
  listed = errors.lines().filter_map(line => line.strip_prefix("| `")?.cut('`').0)
  expect Set.of(listed.map(word => "{word}")) == Set.of(Refusal.all.map(reason => "{reason.word}"))
}

expect replies.refused(:full) == "ERR full the server has too many connections"
