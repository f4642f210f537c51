.commentary { min-height: 7rem }
.commentary h3 { margin: 0; font-size: 1.15rem; font-weight: 700 }
.commentary h3 small { padding: 2px 6px; border-radius: 5px; background: var(--picked); color: var(--ink); font-size: 0.8rem; vertical-align: 2px }
.commentary p { margin: 4px 0 0; font-size: 0.93rem; line-height: 1.35 }
.commentary .won { --picked: var(--fair); color: var(--fair) }
.hint { color: var(--muted-foreground) }
.refusal { color: var(--sign) }

.tips {
  margin: auto 0 0;
  padding: 10px 10px 10px 26px;
  border-radius: 8px;
  background: var(--ink);
  color: var(--muted-foreground);
  font-size: 0.87rem;
}
