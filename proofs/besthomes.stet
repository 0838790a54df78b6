// Why a count is enough to tell whether a list has every unsold home.

part of besthomes

// A list of different unsold homes has them all just when it's as long as their count.
proof fn whole_by_count(index: Index, rate: Rate, list: [Home]) {
  require every home in list { index.offers(home) }
  claim if rate.has_in_order(list) {
    list.size <= index.unsold_count
      and (list.size == index.unsold_count) == every home: Home {
        if index.offers(home) { list.has(home) }
      }
  }

  spec all =
    index.by_unit.filter(at => index.layers.is_unsold(at)).map(at => index.layers.homes[at])
  prove all.size == index.unsold_count
  prove every home: Home { all.has(home) == index.offers(home) }
  prove all.all_distinct(home => home)
  if rate.has_in_order(list) { pigeonhole(list, home => home, all) }
  if all.all(home => list.has(home)) { pigeonhole(all, home => home, list) }
}
