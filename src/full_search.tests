import ./first_overlay { overlay_of }
import ./small_maps { square }

test "labels start again when they run out of room" {
  overlay = overlay_of<u32>(square())
  links = overlay.links_of(1)
  var search = FullSearch.new()
  search.origin = Int.min_value() + each(0..60)
  for avoided in [1, 3, 1, 3] {
    expect search.run(overlay, 1, links[1], links[..1], 100, node => node == avoided)
    expect search.has_witness(links[1], links[0]) == (avoided != 3)
  }
}
