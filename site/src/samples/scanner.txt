Received: from scan.harborline.example (scan.harborline.example [10.20.0.12])
  by mailbox.harborline.example (Postfix) with ESMTP id 62FA1D8C0;
  Fri, 8 Jan 2027 00:31:19 +0100 (CET)
Received: from mx1.harborline.example (10.20.0.4)
  by scan.harborline.example (10.20.0.12) with ESMTP id 80311-17
Received: from smtp.tasman-freight.example (smtp.tasman-freight.example [203.0.113.140])
  by mx1.harborline.example (Postfix) with ESMTPS id B7730E5A4;
  Thu, 7 Jan 2027 23:44:09 +0100 (CET)
Received: by smtp.tasman-freight.example (Postfix, from userid 33) id 19C0F44D2;
  Fri, 8 Jan 2027 11:39:02 +1300 (NZDT)
Date: Fri, 8 Jan 2027 11:39:02 +1300
From: Tasman Freight <docs@tasman-freight.example>
To: dock@harborline.example
Subject: Customs papers for container 88
