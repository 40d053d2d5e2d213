// Limits the disk that each setter's unfinished uploads take. The library's own limit on that is
// tied to its quota, which images.stet has to turn off.
must only panic explicitly

import tasks

data Upload { setter: Text, bytes: Size }

pub locked port Uploads = Arriving

pub port type Arriving { limit: Size, uploads: Map<tasks.Notify, Upload> = Map() }

pub fn Arriving.new(limit: Size) -> Arriving { Arriving { limit } }

internal fn Arriving.begin(edit self, key: tasks.Notify, setter: Str, bytes: Size) -> Bool {
  var room = Size.of(@limit - bytes) else return false
  for _, other in @uploads {
    if other.setter == setter { room = Size.of(room - other.bytes) else return false }
  }

  @uploads[key] = Upload { setter, bytes }
  true
}

internal fn Arriving.end(edit self, key: tasks.Notify) { _ = @uploads.swap_remove(key) }

// The room for one upload, which is given back however its request ends.
pub unique type Reservation { key: tasks.Notify } cleanup Uploads.end(key)

// Returns none if the setter's other uploads leave too little room.
pub fn reserve(setter: Str, bytes: Size) -> Reservation? {
  reservation = Reservation { key: tasks.Notify.new() }
  if Uploads.begin(reservation.key, setter, bytes) { reservation } else { none }
}
