<html>
<head><title>St Mary's</title></head>
<body bgcolor="#FFFFEE">
<center><img src="cross.gif" alt="Cross"><br>
<font size=6>St Mary's, Little Wenlow</font></center>
<table><tr>
<td valign=top>
<a href="index.html">Home</a><br>
<a href="news.html">News</a><br>
<a href="diary.html">Diary</a><br>
<a href="services.html">Services</a>
<td>
<h2>Parish News</h2>
<h3>12 June 2019</h3>
<b>A new curate</b><br>
We welcome the Revd Ann Okafor, who joins us from Leeds.<br><br>
She will be licensed on Sunday 30 June at 4pm.
<h3>18 June 2018</h3>
<p>Thank you to all who helped at the fete on Saturday 16 June. We raised &pound;1,240.
<p>The money will go to the roof.
<h3>2 September 2013</h3>
<b>Harvest Supper</b><br>
Saturday 5 October, 7pm in the hall. Tickets &pound;5.
<p><i>Last updated 12 June 2019</i>
</table>
<hr>
Parish office: 01632 960123, open Mon-Fri 9am-12 noon<br>
&copy; 2019 St Mary's PCC
</body>
</html>
