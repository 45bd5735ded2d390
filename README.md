# circle_map
An ordered map whose integer keys wrap around, for compass bearings, times of the week and positions on a loop.
