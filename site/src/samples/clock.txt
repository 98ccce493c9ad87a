Received: from mx1.harborline.example (mx1.harborline.example [10.20.0.4])
  by mailbox.harborline.example (Postfix) with ESMTP id 5B0D31F42;
  Wed, 6 Jan 2027 15:20:12 +0100 (CET)
Received: from relay.fenwick-law.example (relay.fenwick-law.example [198.51.100.77])
  by mx1.harborline.example (Postfix) with ESMTPS id 8A9E40C11;
  Wed, 6 Jan 2027 15:20:10 +0100 (CET)
Received: from exch2.fenwick-law.example (172.16.3.8)
  by relay.fenwick-law.example (172.16.0.2) with Microsoft SMTP Server id 15.2.1544.4;
  Wed, 6 Jan 2027 09:20:06 -0800
Received: from laptop-jo (172.16.9.140)
  by exch2.fenwick-law.example (172.16.3.8) with Microsoft SMTP Server id 15.2.1544.4;
  Wed, 6 Jan 2027 09:20:03 -0500
Date: Wed, 6 Jan 2027 09:20:01 -0500
From: Jo Fenwick <jo@fenwick-law.example>
To: legal@harborline.example
Subject: The signed lease
