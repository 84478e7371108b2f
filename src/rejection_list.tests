import file_details
import system { FakeDisk }
import ./samples { bridge }
import ./snooping { Criteria }

test "any note stays whole in its own cell" (note: Text) {
  var review = Review.new(bridge(), Criteria { critical: 4.0, floor: 0.01 })
  review.reject("{note}, \"really\"")

  rows = csv.rows(render(review), ',')
  expect rows.map(row => row.size) == [8, 8]
  expect csv.unescape_formula(rows[1][7])
    == "largest normalized residual above 4: {note}, \"really\""
}

type Mishap = linked | linked_and_edited | renamed

test "a name that comes to mean the network isn't saved to"
    with Fs, Disk, FileInfo, FileControl = FakeDisk.new() {
  io.save("site.net", "the network")
  network = NetworkFile { path: "site.net", opened: io.open("site.net") }
  destination = Destination { path: "list.csv", may_replace: true, network }
  expect not destination.is_network()

  mishap = each(Mishap.all)
  match mishap {
    :linked | :linked_and_edited => file_details.make_symlink("site.net", "list.csv")
    :renamed => io.rename("site.net", "list.csv")
  }

  // An editor puts a new file in the old one's place.
  if mishap is :linked_and_edited { io.save("site.net", "the network") }

  review = Review.new(bridge(), Criteria { critical: 4.0, floor: 0.01 })
  expect destination.save(review) fails IsNetwork {}
  expect io.read_text("list.csv") == "the network"
}
