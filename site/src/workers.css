.workers { display: grid; grid-template-columns: 1fr 1fr; gap: 12px }

figure {
  display: grid;
  grid-template: "remark remark" 3.1rem "face name" auto / auto 1fr;
  align-items: end;
  justify-items: start;
  gap: 8px 4px;
  margin: 0;
}

.worker-mo { --own: var(--mo) }

.worker-bert {
  --own: var(--bert);
  grid-template: "remark remark" 3.1rem "name face" auto / 1fr auto;
  justify-items: end;
}

q {
  grid-area: remark;
  padding: 6px 10px;
  border-radius: 12px 12px 12px 2px;
  background: var(--own);
  color: var(--ink);
  font-size: 0.87rem;
  font-weight: 600;
  line-height: 1.2;
  quotes: none;
}

.worker-bert q { border-radius: 12px 12px 2px }

svg { grid-area: face; width: clamp(48px, 9.5vh, 110px) }
figcaption { grid-area: name; color: var(--own); font: 700 1.2rem var(--font-heading) }

.hat { fill: var(--own) }
.worker-mo .skin { fill: #bd8457 }
.worker-bert .skin { fill: #f0c09c }
.features { fill: none; stroke: #2a1a12; stroke-width: 2.6; stroke-linecap: round; stroke-linejoin: round }

/* Where room is short, each remark sits beside its face. */
@media (max-width: 820px), (max-height: 780px) {
  .workers { gap: 6px }
  figure { align-items: center; gap: 0 2px }
  .worker-mo { grid-template: "face remark" auto "name remark" auto / auto 1fr }
  .worker-bert { grid-template: "remark face" auto "remark name" auto / 1fr auto }
  q { padding-inline: 8px; font-size: 0.8rem }
  svg { width: 44px }
  figcaption { justify-self: center; font-size: 0.85rem }
}
