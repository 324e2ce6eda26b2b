<html>
<head><title>Notices 8 September 2019</title></head>
<body bgcolor="#FFFFEE">
<center><img src="../cross.gif" alt="Cross"><br>
<font size=6>St Mary's, Little Wenlow</font></center>
<table><tr>
<td valign=top>
<a href="../index.html">Home</a><br>
<a href="../news.html">News</a><br>
<a href="../diary.html">Diary</a><br>
<a href="../services.html">Services</a>
<td>
<h2>Notices for Sunday 29th September</h2>
<p><b>Harvest Supper:</b> Saturday 5 October, 7.30pm in the hall. Tickets &pound;8.
<p><b>PCC:</b> the next meeting is on 8 October at 7.45pm.
<p>Coffee morning this Tuesday at 10am at the vicarage.
<p>Sunday School needs two more helpers. Please speak to Margaret.
<p><b>Choir</b> meets every Thursday at 7pm.
</table>
<hr>
Parish office: 01632 960123, open Mon-Fri 9am-12 noon<br>
&copy; 2019 St Mary's PCC
</body>
</html>
