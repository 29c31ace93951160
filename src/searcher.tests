import ./samples { epoch, iss, station_at }
import ./view { View }

with Turns = new_turns(), Deliveries = new_deliveries(), Inbox = mailbox.new()

fn search_on(day: Int) -> Search {
  Search(:one(View { orbit: iss(), station: station_at(52.0, -1.0) }), epoch + day * 86_400)
}

test "helpers leave a core free for commands" {
  (count, helpers) = each((1, 0), (2, 1), (4, 3))
  cores.at_most(count)
  expect helper_count() == helpers and has_one_core() == (helpers == 0)
}

test "searches that take turns at once each get their own back, on any number of cores" {
  cores.at_most(each(1, 2, 4))
  with_helpers(() => {
    advanced = simulate(only: [], () => tasks.map_index(5, day => take_turn(search_on(day))))
    expect advanced == List.filled_by(5, day => after_turn(search_on(day)))
  })
}
