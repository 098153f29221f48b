# tree_rows

A Stet package that converts nested trees of any type to and from flat rows with parent keys, depths or paths.
