// Each part of a link reads back as it was written, since no item has its list's separator in it.
part of link

proof fn heights_read_back(heights: [Height]) {
  require heights.size > 0
  claim write_heights(heights).parts(',') == heights.map(height => signed_decimal(height))
  claim read_heights(write_heights(heights)) == heights
}

proof fn tube_reads_back(corners: [Point]) {
  require corners.size > 0
  claim write_tube(corners).parts('.') == corners.map(write_corner)
  claim read_tube(write_tube(corners)) == corners
  claim not write_tube(corners).has('_')

  prove every corner in corners {
    read_corner(write_corner(corner)) == corner
      and not write_corner(corner).has('.')
      and not write_corner(corner).has('_')
  }
}

proof fn route_reads_back(route: Route) {
  require route.size > 0 and route.all(tube => tube.size > 0)
  claim write_route(route).parts('_') == route.map(write_tube)
  claim read_route(write_route(route)) == route

  prove every tube in route {
    read_tube(write_tube(tube)) == tube and not write_tube(tube).has('_')
  } by {
    tube_reads_back(tube)
  }
}
