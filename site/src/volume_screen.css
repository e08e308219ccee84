.volume-issue { --gap: 0.625rem }
.volume-issue > .row { align-items: baseline }
.volume-issue h2 { font: 700 1.375rem var(--font-heading) }
.folio { font-weight: 400 }
