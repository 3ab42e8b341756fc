// The slow models find what's connected by giving each thing a label, which it shares with the rest
// of its group.

// Gives b's whole group the label of a's.
pub fn merge(edit labels: List<Int>, a: Int, b: Int) {
  (kept, dropped) = (labels[a], labels[b])
  labels = labels.map(label => if label == dropped { kept } else { label })
}
