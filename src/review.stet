// Reviews every photo against the record.
import ./findings { Finding }
import ./labels
import ./names { Directory }
import ./photos { Photo }
import ./record { Record }

pub data Picture { photo: Photo, findings: List<Finding> }

pub fn review(record: Record, photos: [Photo]) -> List<Picture> {
  directory = Directory(record)
  photos.map(photo => {
    var findings = List<Finding>()
    for part in directory.read(photo.caption) {
      :name(name) = part else continue
      if labels.check_number(name, name.likeliest()) is some(found) { findings.push(found) }
      if labels.check_team(name, name.likeliest()) is some(found) { findings.push(found) }
    }

    Picture { photo, findings }
  })
}
