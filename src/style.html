<style>
body { font: 15px/1.45 system-ui, sans-serif; color: #1c2430; background: #fff; margin: 1.5rem; }
h1 { font-size: 1.4rem; overflow-wrap: anywhere; }
form, details { margin: 1rem 0; }
label { margin-right: .75rem; }
table { border-collapse: collapse; font-variant-numeric: tabular-nums; }
th, td { padding: .15rem .6rem; border-bottom: 1px solid #dde2e8; text-align: left; vertical-align: top; }
thead th { position: sticky; top: 0; background: #1c2430; color: #fff; white-space: nowrap; }

/* With fixed columns, a browser can draw the rows as they arrive. */
.timeline { table-layout: fixed; width: 100%; }
.timeline th { width: 7.5rem; }
.timeline th.events { width: 20rem; }
.t0 { background: #dbeafe; } .t1 { background: #dcfce7; } .t2 { background: #fef9c3; }
.t3 { background: #ede9fe; } .t4 { background: #cffafe; } .t5 { background: #ffedd5; }
.t6 { background: #ecfccb; } .t7 { background: #fae8ff; }
.idle { color: #6b7480; }
.paying { background: repeating-linear-gradient(135deg, #fde68a 0 6px, #fff 6px 12px); }
.late, .problem { color: #b91c1c; font-weight: 600; }
.miss td:nth-child(2), .miss td:last-child { background: #b91c1c; color: #fff; font-weight: 600; }
</style>
