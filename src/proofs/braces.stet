// The lemmas on how open braces keep what's counted in order.

part of braces

pub proof fn order_lasts(braces: Braces, entries: [Entry], line: Int, later: Int) {
  require braces.keep_order(entries, line), line <= later

  about braces.keep_order(entries, line), braces.keep_order(entries, later)
  claim braces.keep_order(entries, later)
}

pub proof fn order_extends(braces: Braces, entries: [Entry], entry: Entry) {
  claim if braces.keep_order(entries, entry.line) and braces.enclose(entry.depth) {
    braces.keep_order(entries + [entry], entry.line + 1)
  }
}
