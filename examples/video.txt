# A tuned pipeline. Decoding, filtering and encoding can each handle a frame every 1,000 cycles, so
# none of them is worth speeding up alone.
cores 8

routine decode 1000
routine filter 3000
routine encode 2000
routine save   100

queue decoded 4
queue filtered 4
queue encoded 4

thread decoder
  run decode
  push decoded

thread filterer 3
  pop decoded
  run filter
  push filtered

thread encoder 2
  pop filtered
  run encode
  push encoded

thread saver
  pop encoded
  run save
  done
