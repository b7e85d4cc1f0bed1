// Lemmas about a short loan.
part of short_loan

pub proof fn count_follows_homes(short: ShortLoan, page: Int) {
  claim (short.count_on(page) > 0)
    == any offset in 0..short.size() { is_in_page(short.home_of(offset), page) }

  in_first = max(page * page_size - short.first.address(), 0)
  in_second = short.first.size + max(page * page_size - short.second.address(), 0)
  prove not short.first.buffer().touches(page) or is_in_page(short.home_of(in_first), page)
  prove not short.second.buffer().touches(page) or is_in_page(short.home_of(in_second), page)
}

proof fn pieces_are_inside(short: ShortLoan, memory: [u8]) {
  require short.is_inside(memory)
  claim short.first.end() <= memory.size and short.second.end() <= memory.size

  prove short.first.size == 0 or short.has(short.first.end() - 1)
  prove short.second.size == 0 or short.has(short.second.end() - 1)
}

pub proof fn buffers_have_the_homes(short: ShortLoan, at: Int) {
  claim short.has(at) == any offset in 0..short.size() { short.home_of(offset) == at }

  prove not short.first.buffer().has(at) or short.home_of(at - short.first.address()) == at
  prove not short.second.buffer().has(at)
    or short.home_of(short.first.size + at - short.second.address()) == at
}
