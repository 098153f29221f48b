// Lemmas about the rules.

part of rules

proof fn duplicate_is_unsound<K: Equal + Exact>(fault: Fault, keys: [K]) {
  claim if is_duplicate_fault(fault, keys) { not are_unique(keys) }

  if is_duplicate_fault(fault, keys) and fault is :duplicate(rows) {
    prove rows[1] < keys.size and not is_first_row(keys, rows[1])
  }
}

proof fn fault_is_unsound<K: Equal + Exact>(fault: Fault, keys: [K], parent_keys: [K?]) {
  require parent_keys.size == keys.size
  claim if is_key_fault(fault, keys, parent_keys) { not are_sound_by_key(keys, parent_keys) }

  duplicate_is_unsound(fault, keys)
  links = links_by_key(keys, parent_keys)
  if fault is :parent_loop(rows) and is_loop(links, rows) {
    prove rows.has(rows[0]) and rows[0] < keys.size
    prove is_on_loop(links, rows[0]) by { unfold is_on_loop(links, rows[0]) }
  }
}
