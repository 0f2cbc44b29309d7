# Makes thumbnails. Most of the cycles go to resize, but eight workers share that work, and they
# all line up for the index.
cores 10

routine read_file    300..500
routine resize       3000..5000
routine update_index 700..900
routine write_file   200..400

lock index
queue photos 16
queue thumbnails 16

thread reader
  run read_file
  push photos

thread worker 8
  pop photos
  run resize
  acquire index
  run update_index
  release index
  push thumbnails

thread writer
  pop thumbnails
  run write_file
  done
