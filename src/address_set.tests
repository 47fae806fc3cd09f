// These are at the edges of words in each of four levels.
const edges: List<Size> = [0, 1, 63, 64, 127, 128, 4095, 4096, 4160, 262_143, 262_144, 299_999]

test "the nearest addresses agree with a plain list" (changes: List<(u8, Bool)>) {
  size = each(1, 64, 65, 4096, 300_000)
  addresses = edges.filter(edge => edge < size)
  var set = AddressSet(size), plain = List<Size>()
  for (choice, is_member) in changes {
    changed = addresses[Int(choice) % addresses.size]
    set.put(changed, is_member)
    if is_member { plain.push(changed) } else { plain.retain(kept => kept != changed) }
    for address in addresses {
      expect set.last_before(address) == plain.filter(other => other < address).max()
      expect set.first_after(address) == plain.filter(other => other > address).min()
    }
  }
}
