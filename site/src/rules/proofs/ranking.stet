// Why the weights keep the scores' order.
part of ranking

proof fn weights_fall(nearer: Int, further: Int) {
  require 0 <= nearer <= further
  claim weigh(nearer) >= weigh(further)
  claim if nearer < further and nearer < weighed_apart { weigh(nearer) > weigh(further) }
  claim (weigh(nearer) * 64 <= weigh(0)) == (nearer >= far_behind)

  prove every points in 0..weighed_apart { weigh(points) > weigh(points + 1) }

  if nearer < further { weights_fall(nearer + 1, further) }
}
