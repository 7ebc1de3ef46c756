# A helper for the scripts that try large changes. It has no #! line, so it isn't run by itself.

# Prints a change of $2 files in 40 folders. The file in folder n is owned by pn and the next person.
# A tight change is one cycle, and each capacity is a fiftieth above one way of sharing it out.
# If $3 is 1, every other file goes with the one before.
generate() {
  awk -v shape="$1" -v count="$2" -v paired="${3:-0}" '
    function path(i) { return sprintf("\"d%d/f%d\"", i % 40, i) }
    function needs(i) {
      if (shape == "cycle" || shape == "tight") return path((i + 1) % count)
      if (i == 0) return ""
      if (shape == "chain") return path(i - 1)
      return path(0) "," path(int(i / 3))
    }
    function capacity(i) { return shape == "tight" ? int(shares[i] * 1.02) : i % 7 * 200 }
    BEGIN {
      for (i = 0; i < count; i++) {
        owner = i % 40 + (i % 40 == 0 || (i % 40 < 39 && i % 11 < i % 8))
        shares[owner] += i * 7 % 31
      }
      print "{\"author\": \"p0\", \"files\": ["
      for (i = 0; i < count; i++)
        printf "%s{\"path\": %s, \"lines\": %d, \"depends_on\": [%s]%s}\n",
          i ? "," : "", path(i), i * 7 % 31, needs(i),
          paired && i % 2 ? ", \"goes_with\": " path(i - 1) : ""
      print "], \"rules\": ["
      for (i = 0; i < 40; i++)
        printf "%s{\"folder\": \"d%d\", \"owners\": [\"p%d\", \"p%d\"]}\n",
          i ? "," : "", i, i, (i + 1) % 40
      print "], \"reviewers\": ["
      for (i = 0; i < 40; i++)
        printf "%s{\"name\": \"p%d\", \"capacity\": %d}\n", i ? "," : "", i, capacity(i)
      print "]}"
    }'
}
