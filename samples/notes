# Hive notes

The bees are *busy*. See [the log][log].

<table>
<tr><td>May</td><td>12 kg</td></tr>
</table>

## Posting to the forum

```
[b]Honey[/b] for sale
```

[log]: /hive/log
