<html>
<head><title>Diary 2019</title></head>
<body bgcolor="#FFFFEE">
<center><img src="cross.gif" alt="Cross"><br>
<font size=6>St Mary's, Little Wenlow</font></center>
<table><tr>
<td valign=top>
<a href="index.html">Home</a><br>
<a href="news.html">News</a><br>
<a href="diary.html">Diary</a><br>
<a href="advent.html">Advent</a><br>
<a href="services.html">Services</a>
<td>
<h2>Dates for your diary</h2>
Sun 1 December 6pm Advent carols<br>
Sat 14 December 10-12 noon Christmas fair<br>
Mon 24 December 11.30pm Midnight Mass<br>
Wed 25 December at 10.30 Family service
</table>
<hr>
Parish office: 01632 960123, open Mon-Fri 9am-12 noon<br>
&copy; 2019 St Mary's PCC
</body>
</html>
