import system { FakeDisk }
import ./samples { bridge }
import ./snooping { Criteria }

type Mishap = linked | linked_and_edited | renamed

test "a name that comes to mean the network isn't saved to"
    with Fs, Disk, FileInfo, FileControl = FakeDisk.new() {
  io.save("site.net", "the network")
  network = ReviewedFile { path: "site.net", opened: io.open("site.net") }
  destinations = Destinations { list: "list.csv", cleaned: none, may_replace: true, network }
  expect not destinations.network.is_at("list.csv")

  mishap = each(Mishap.all)
  match mishap {
    :linked | :linked_and_edited => file_details.make_symlink("site.net", "list.csv")
    :renamed => io.rename("site.net", "list.csv")
  }

  // An editor puts a new file in the old one's place.
  if mishap is :linked_and_edited { io.save("site.net", "the network") }

  review = Review.new(bridge(), Criteria { critical: 4.0, floor: 0.01 })
  expect destinations.save_list(review) fails Clash.with_network(:list)
  expect io.read_text("list.csv") == "the network"
}
