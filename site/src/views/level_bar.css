.level-bar { display: flex; flex-wrap: wrap; align-items: center; gap: 6px 12px }
.row { flex-wrap: nowrap; gap: 6px }
.segmented button { min-width: 36px; padding-inline: 0 }
input { flex: 1 1 130px; width: 0 }

.level-name {
  flex: none;
  max-width: 100%;
  margin: 0;
  overflow: hidden;
  font: 700 18px/32px var(--font-heading);
  text-align: center;
  text-overflow: ellipsis;
  white-space: nowrap;
}
