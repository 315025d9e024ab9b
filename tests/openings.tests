// Both disks get each opening, even if the caller confirms each write before it asks for the next.
import captionlog
import ../format/frame
import ./booth { Booth, is_sure_of }
import ./rig { Disks }

fn sessions_opened_on(disk: [u8]) -> List<Size> {
  frame.scan(disk).filter(write => write.payload.is_empty()).map(write => write.link.stamp.session)
}

test "a disk that has every caption is enough, however often the show was opened" {
  var booth = Booth { is_one_at_a_time: true }
  for texts in [["One."][..], [], ["Two."]] {
    var log = captionlog.open(booth.a, booth.b, show: 7).0
    log.mark_worn(:a)
    for text in texts { log.add(text) }
    booth.run_for(edit log, 2s)
  }

  expect is_sure_of(captionlog.salvage(none, booth.b), ["One.", "Two."])
  expect captionlog.recover([], booth.b).lines() == ["One.", "Two."]
  expect sessions_opened_on(booth.a) == [1, 2, 3] and sessions_opened_on(booth.b) == [1, 2, 3]
}

test "a caller that waits for each write leaves its opening on the spare" {
  var booth = Booth { is_one_at_a_time: true }, log = captionlog.open([], [], show: 7).0
  receipt = log.add("Good evening.")
  booth.run_for(edit log, 2s)
  expect log.is_acknowledged(receipt) and sessions_opened_on(booth.b) == [1]
  expect captionlog.salvage(none, booth.b).show == 7
}

test "a caption doesn't wait for the second opening to be confirmed" {
  var disks = Disks {}, log = captionlog.open([], [], show: 7).0
  receipt = log.add("Good evening.")
  disks.confirm(edit log, disks.stall(edit log))
  expect disks.stall(edit log).disk == :b
  disks.save(edit log)
  expect log.is_acknowledged(receipt) and log.usual_delay(:b) is none
}
