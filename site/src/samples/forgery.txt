Received: from mx1.harborline.example (mx1.harborline.example [10.20.0.4])
  by mailbox.harborline.example (Postfix) with ESMTP id E10C77B29;
  Thu, 7 Jan 2027 16:48:31 +0100 (CET)
Received: from mailbox.harborline.example (vps-66.cheaphost.example [192.0.2.66])
  by mx1.harborline.example (Postfix) with ESMTP id 3D55A90F8
  for <accounts@harborline.example>; Thu, 7 Jan 2027 16:48:29 +0100 (CET)
Received: from ceo-laptop (ceo-laptop.harborline.example [10.20.7.15])
  by mailbox.harborline.example (Postfix) with ESMTPSA id 0A1B2C3D4;
  Thu, 7 Jan 2027 16:48:20 +0100 (CET)
Date: Thu, 7 Jan 2027 16:48:18 +0100
From: Ingrid Holm <ingrid@harborline.example>
To: accounts@harborline.example
Subject: Urgent: wire this before five
