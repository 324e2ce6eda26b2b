<html>
<head><title>St Mary's</title></head>
<body bgcolor="#FFFFEE">
<center><img src="cross.gif" alt="Cross"><br>
<font size=6>St Mary's, Little Wenlow</font></center>
<table><tr>
<td valign=top>
<a href="index.html">Home</a><br>
<a href="news.html">News</a><br>
<a href="diary.html">Diary</a><br>
<a href="services.html">Services</a>
<td>
<h2>Service times</h2>
<table>
<tr><td>Sunday<td>8am<td>Holy Communion
<tr><td>Sunday<td><s>10am</s> 10.30am<td>Parish Eucharist
<tr><td>Wednesday<td>7pm<td>Evening Prayer
</table>
<p><i>Last updated 3 May 2018</i>
</table>
<hr>
Parish office: 01632 960123, open Mon-Fri 9am-12 noon<br>
&copy; 2018 St Mary's PCC
</body>
</html>
