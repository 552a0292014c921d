import ./houses
import ./weather { Rain }

fn picture(take current: Job, rain: Rain) -> Frame {
  flow = current.rain_on(rain)
  var frame = Frame((54, 17))
  backdrop = Sky { is_night: false, gloom: 0, rain, tick: 0 }
  Scene { job: current, now: 0, selected: none, flow, sky: backdrop }.draw(edit frame)
  frame
}

test "every house fits, with its rooms and an arrow on each section" {
  house = houses.all[each(0..houses.all.size)]
  text = picture(Job(house, 1), 0).text()
  expect house.rooms.all(room => text.contains(room.name))
  expect text.count("↓") + text.count("↙") + text.count("↘") == house.layout().size
}

test "a shower through the manse's valley ruins the library" {
  var manse = Job(houses.all[3], 1)
  expect picture(manse, 1).text().contains("↓9")
  manse.work(:strip, 8, 0)
  text = picture(manse, 1).text()
  expect text.contains(" 9 in ") and text.count("RUINED") == 1
  expect text.contains("9 = 0 gutter + 9 inside")
}

test "a damp ceiling shows how much more it can take" {
  var cottage = Job(houses.all[0], 1)
  cottage.work(:strip, 2, 0)
  expect picture(cottage, 2).text().contains("●●●●○○")
}
