// More samples take no less time, and leave no more noise.
part of count

pub proof fn raising_adds_no_noise(fewer: [Count], more: [Count]) {
  require fewer.size == more.size, more.size <= Layer.all.size
  require every i, count in fewer {
    count.pass == more[i].pass and count.samples <= more[i].samples
  }

  claim 0.0 <= frame_noise(more) <= frame_noise(fewer)
  claim frame_noise(fewer) <= 2e8 * F64(fewer.size)

  if fewer.is_empty() { return }
  last = fewer.size - 1
  raising_adds_no_noise(fewer[..last], more[..last])
  more_samples_add_no_noise(fewer[last].pass, fewer[last].samples, more[last].samples)
  prove frame_noise(fewer) == frame_noise(fewer[..last]) + fewer[last].noise()
  prove frame_noise(more) == frame_noise(more[..last]) + more[last].noise()
  sums_keep_order(
    frame_noise(more[..last]),
    frame_noise(fewer[..last]),
    more[last].noise(),
    fewer[last].noise(),
  )
}

proof fn sums_keep_order(a: F64, larger_a: F64, b: F64, larger_b: F64) {
  require 0.0 <= a <= larger_a <= 2e9, 0.0 <= b <= larger_b <= 2e9
  claim 0.0 <= a + b <= larger_a + larger_b
}

pub proof fn fewer_leave_room(fewer: [Count], more: [Count]) {
  require fewer.size == more.size
  require every i, count in fewer {
    count.pass == more[i].pass and count.samples <= more[i].samples
  }

  spec saved_ms = more.sum(it => it.ms()) - fewer.sum(it => it.ms())
  claim saved_ms >= 0
  claim every i, count in fewer { more[i].ms() - count.ms() <= saved_ms }
  claim every i, count in fewer {
    if count.samples < more[i].samples {
      count.pass.ms_at(count.samples + 1) - count.ms() <= saved_ms
    }
  }

  if fewer.is_empty() { return }
  fewer_leave_room(fewer[1..], more[1..])
  prove if fewer[0].samples < more[0].samples {
    fewer[0].pass.ms_at(fewer[0].samples + 1) <= more[0].ms()
  }
}
