# A forecast that advances in steps. The threads meet at a barrier after each step, so whichever is
# slowest sets the pace, and a speedup only helps until another thread is the slowest.
cores 8

routine simulate_air    7000..9000
routine simulate_ocean  9000..11000
routine exchange_edges  400..600
routine draw_map        1500..2500

lock edges
barrier step

thread air 6
  run simulate_air
  acquire edges
  run exchange_edges
  release edges
  wait step

thread ocean
  run simulate_ocean
  run draw_map
  wait step
  done
