// The lemmas on how open braces keep what's counted in order.

part of braces

pub proof fn order_lasts(braces: Braces, items: [Item], line: Int, later: Int) {
  require braces.keep_order(items, line), line <= later

  about braces.keep_order(items, line), braces.keep_order(items, later)
  claim braces.keep_order(items, later)
}

pub proof fn order_extends(braces: Braces, items: [Item], item: Item) {
  claim if braces.keep_order(items, item.line) and braces.enclose(item.depth) {
    braces.keep_order(items + [item], item.line + 1)
  }
}
