.TH HIVE 1
.SH NAME
hive \- count bees
.SH SYNOPSIS
.B hive
.I file
