// Saved work that's damaged never gives a wrong product. These run whole jobs, as resume.tests
// does.
import file_details
import io
import system { FakeDisk }
import ./ending { FailedCheck }
import ./job { Request }
import ./resume {
  Case, cases, compact, cut_power, expect_nothing_left, is_tag, options, run, saved_names, set_up,
  stop_after_saves, stretches,
}
import ./samples { Kind, product_of, sample }
import ./saves { Damaged }

with Fs, Disk, FileInfo, FileControl = FakeDisk.new()

// The next run either finds the damage and discards the work, or was never to read those bytes.
fn check_damage(request: Request, product: [u8], is_sure: Bool) {
  is_found = {
    _ = run(request, options)
    false
  } catch failure {
    expect failure is Damaged(_) | FailedCheck(_)
    true
  }

  expect is_found or not is_sure
  expect_nothing_left()
  if is_found {
    expect io.read("p") == "an earlier product".bytes
    expect run(request, options).earlier is none
  }

  expect io.read("p") == product
}

type Damage = flip | overwrite(Kind) | extreme_words | cut_short | remove

test "saved work that's damaged or partly missing never gives a wrong product" (
  choices: [u8; 3],
  damage: Damage,
  place: u32,
) {
  set_time_limit(120s)
  (request, product) = set_up(cases[choices[0] % cases.size])
  stop_after_saves(request, 1 + choices[1] % 40)
  names = saved_names()
  name = names[choices[2] % names.size]
  var contents = copy Fs.files[name]
  at = Int(place) * 7919 % max(contents.size, 1)
  match damage {
    :flip => if at < contents.size { contents[at] ^= u8(1) << (place % 8) }
    :overwrite(kind) => contents[at..].copy_from(sample(kind, contents.size - at, place))
    :extreme_words => for i in 0..contents.size / 8 {
      contents.store_le64(8 * i, (u64(1) << 63) - place % 2)
    }
    :cut_short | :remove => contents.truncate(at)
  }

  is_shorter = contents.size < Fs.files[name].size
  Fs.files[name] = contents
  if damage is :remove { io.remove(system.any_path(name)) }

  // A record that's gone may have been moved, so its draft is left for the user to delete.
  // Stretches have no other work in the folder, so then nothing is saved there.
  if damage is :remove and name.ends_with("progress") {
    if saved_names().any(left => left.starts_with("work/") and not is_tag(left)) {
      expect run(request, options) fails Damaged {}
      expect io.read("p") == "an earlier product".bytes and saved_names() == [names[0]]
    }

    expect run(request, options).earlier is none and io.read("p") == product
    io.remove(system.any_path(names[0]))
    return expect_nothing_left()
  }

  is_sure = if damage is :remove {
    not is_tag(name)
  } else {
    is_shorter and name.starts_with("work/")
  }

  check_damage(request, product, is_sure)
}

// Takes a job from its last save to where the draft has been cut short, and returns its name.
fn stop_after_cut(request: Request, product: [u8]) -> Text {
  draft = saved_names()[0]
  for changes in 0..20 {
    expect not cut_power(request, changes, 0)
    if Fs.files[draft] == product { return draft }
  }

  panic("the draft was never cut")
}

test "a draft that's damaged before or after its dropped bytes are cut off is found out" {
  (request, product) = set_up(Case { ..compact, dropped: 2001 })
  stop_after_saves(request, 100)
  draft = if each(false, true) { stop_after_cut(request, product) } else { saved_names()[0] }
  how = each(0..3)
  edit contents = Fs.files[draft]
  match how {
    0 => contents[0] ^= 1
    1 => contents[contents.size - 1] ^= 1
    else => contents.truncate(contents.size - 1)
  }

  check_damage(request, product, true)
}

test "an operand that changed but kept its size and time fails the check" {
  (request, _) = set_up(compact)
  stop_after_saves(request, 5)
  (stat, changed) = (io.open("a").stat(), sample(:noise, compact.long, 9))
  io.save("a", changed)
  file_details.set_times("a", stat.modified, stat.modified)
  check_damage(request, product_of(changed, io.read("b")), true)
}

test "a draft that has become a link to the earlier product isn't written through" {
  (request, product) = set_up(stretches)
  stop_after_saves(request, 1)
  draft = system.any_path(saved_names()[0])
  io.remove(draft)
  file_details.make_symlink("p", draft)
  check_damage(request, product, true)
}
