.level-bar { display: flex; flex-wrap: wrap; align-items: center; gap: 6px 12px }
.row { flex-wrap: nowrap; gap: 6px }
.segmented button { min-width: 36px; padding-inline: 0 }
input { flex: 1 1 130px; width: 0 }
