.feed { display: flex; align-items: center; gap: 0.35rem; }
select { flex: none; width: auto; padding-inline: 0.45rem 1.6rem; }
.source { flex: 1; width: 0; min-width: 0; text-overflow: ellipsis; }
